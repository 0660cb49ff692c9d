// The dancers upstairs, who judge every note.

pub const full_floor = 8

// This many right notes in a row bring one dancer back.
pub const notes_to_return = 6

pub type Verdict = right | wrong | silent

// What has been heard of a note so far, in ticks.
pub data Hearing { right: Int = 0, wrong: Int = 0, silent: Int = 0 }

// Nobody can turn exactly on the beat, so a note only has to be right for most of its length.
pub fn Hearing.verdict(self) -> Verdict {
  claim (result == :right) == (@right * 2 > @right + @wrong + @silent)

  if @right > @wrong + @silent { return :right }
  if @silent > @wrong { :silent } else { :wrong }
}

pub type Crowd {
  pub readonly dancers: Int = full_floor,
  // The right notes since the last one that wasn't.
  pub readonly streak: Int = 0,
}
  claim 0 <= @dancers <= full_floor and @streak >= 0

pub fn Crowd.new() -> Crowd { Crowd {} }

// Whether this is what a crowd becomes after a note. The six is the rule's own number.
pub spec fn Crowd.follows(self, before: Crowd, verdict: Verdict) -> Bool {
  if verdict != :right {
    return @streak == 0 and @dancers == max(0, before.dancers - 1)
  }

  is_one_back = @streak % 6 == 0 and before.dancers < full_floor
  @streak == before.streak + 1 and @dancers == before.dancers + if is_one_back { 1 } else { 0 }
}

pub fn Crowd.hear(edit self, verdict: Verdict) {
  claim @follows(old self, verdict)

  if verdict != :right {
    @dancers = max(0, @dancers - 1)
    @streak = 0
    return
  }

  @streak += 1
  if @streak % notes_to_return == 0 { @dancers = min(full_floor, @dancers + 1) }
}
