// A labeled field for a whole number. The caller gives its `value` and its `on.change`, and the
// value's own type says which numbers are taken.
pub view NumberField(label: Str, ...input) {<label>{label} <input inputmode="numeric" .../></label>}
