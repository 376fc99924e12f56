// A field for a whole percentage. The type of the caller's `value` says which numbers it takes.
pub view PercentField(sign: Str? = none, is_in_table: Bool = false, ...input) {
  <span class="input short" class.in-table={is_in_table}>
    if sign is some(text) { <span>{text}</span> }
    <input inputmode="numeric" .../>
    <span>"%"</span>
  </span>
}
