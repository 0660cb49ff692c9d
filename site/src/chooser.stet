// The fields that say what to practise.
import ./controls
import ./passage { Bars }
import ./practice { Speed }
import ./session

pub view Chooser(bars: Bars, speed: Speed, on.choose: (Bars, Speed)) {
  <div class="chooser">
    <BarField
      name="First bar"
      lowest={1}
      bar={bars.first}
      on.choose={on.choose((Bars { first: value, last: max(value, bars.last) }, speed))}
    />
    <BarField
      name="Last bar"
      lowest={bars.first}
      bar={bars.last}
      on.choose={on.choose((Bars { first: bars.first, last: value }, speed))}
    />
    <label>
      "Speed"
      <select
        value={speed}
        on.change={on.choose((bars, value))}
        on.pointerdown={controls.press_list(event)}
        on.keydown={controls.key_in_list(event)}
      >
        for choice in Speed.all { <option value={choice.name}>"{choice.percent}%"</option> }
      </select>
    </label>
  </div>
}

view BarField(name: Str, lowest: Int, bar: Int, on.choose: Int) {
  <label>
    {name}
    <select
      value={bar}
      on.change={on.choose(value)}
      on.pointerdown={controls.press_list(event)}
      on.keydown={controls.key_in_list(event)}
    >
      for choice in lowest..=session.current.bar_count() {
        <option value="{choice}">"{choice}"</option>
      }
    </select>
  </label>
}
