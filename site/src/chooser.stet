// The fields that say what to practise.
import ./controls
import ./passage { Bars }
import ./practice { Practice, Speed }
import ./session

pub view Chooser(practice: Practice) {
  live bars = practice.passage.bars

  <div class="chooser">
    <BarField
      name="First bar"
      lowest={1}
      bar={@bars.first}
      on.choose={session.choose_practice(
        Bars { first: value, last: max(value, @bars.last) },
        practice.speed,
      )}
    />
    <BarField
      name="Last bar"
      lowest={@bars.first}
      bar={@bars.last}
      on.choose={session.choose_practice(Bars { first: @bars.first, last: value }, practice.speed)}
    />
    <label>
      "Speed"
      <select
        value={practice.speed}
        on.change={session.choose_practice(@bars, value)}
        on.pointerdown={controls.press_list(event)}
        on.keydown={controls.key_in_list(event)}
      >
        for speed in Speed.all { <option value={speed.name}>"{speed.percent}%"</option> }
      </select>
    </label>
  </div>
}

view BarField(name: Str, lowest: Int, bar: Int, on.choose: Int) {
  <label>
    {name}
    <select
      value={bar}
      on.change={on.choose(value)}
      on.pointerdown={controls.press_list(event)}
      on.keydown={controls.key_in_list(event)}
    >
      for choice in lowest..=session.current.bar_count() {
        <option value="{choice}">"{choice}"</option>
      }
    </select>
  </label>
}
