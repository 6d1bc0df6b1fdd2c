// The fields in which a registrar says how long before or after an event the birth was.
import editing { Draft }
import ../../share/gaps { Gap, Unit }
import ./layout { Field }

pub view OptionalGap(edit gap: Draft<Gap?>) {
  <label><input type="checkbox" checked={edit @gap}/>"They can say how long before or after"</label>
  if @gap.is_on() { <GapFields gap={edit @gap}/> }
}

pub view GapFields(edit gap: Draft<Gap?>) {
  <div class="gap-fields">
    <Field
      label="How many"
      inputmode="numeric"
      autocomplete="off"
      value={edit @gap.lowest}
      required
    />
    <Field
      label="Up to (optional)"
      inputmode="numeric"
      autocomplete="off"
      value={edit @gap.highest}
    />
    <label>
      "Counted in"
      <select value={edit @gap.unit}>
        for unit in Unit.all { <option value={unit.name}>"completed {unit.name}"</option> }
      </select>
    </label>
  </div>
}
