import ../grid { columns, rows }

// A label whose middle is at a point on the map.
pub view Pin(at: (F64, F64), children: view(), ...span) {
  <span
    class="pin"
    style.left="{at.0 * 100.0 / F64(columns)}%"
    style.top="{at.1 * 100.0 / F64(rows)}%"
    ...
  >
    children()
  </span>
}
