// The fields that say what to practise.
import ./grips
import ./passage { Bars }
import ./practice { Speed }
import ./session

pub view Chooser(bars: Bars, speed: Speed, on.choose: (Bars, Speed)) {
  <div class="chooser">
    <BarField
      name="First bar"
      lowest={1}
      bar={bars.first}
      on.choose={on.choose((Bars { first: value, last: max(value, bars.last) }, speed))}
    />
    <BarField
      name="Last bar"
      lowest={bars.first}
      bar={bars.last}
      on.choose={on.choose((Bars { first: bars.first, last: value }, speed))}
    />
    <Field label="Speed" value={speed} on.change={on.choose((bars, value))}>
      for choice in Speed.all { <option value={choice.name}>"{choice.percent}%"</option> }
    </Field>
  </div>
}

view BarField(name: Str, lowest: Int, bar: Int, on.choose: Int) {
  <Field label={name} value={bar} on.change={on.choose(value)}>
    for choice in lowest..=session.current.bar_count() {
      <option value="{choice}">"{choice}"</option>
    }
  </Field>
}

view Field(label: Str, children: view(), ...select) {
  <label>
    {label}
    <select ... on.pointerdown={grips.press_list(event)} on.keydown={grips.key_in_list(event)}>
      children()
    </select>
  </label>
}
