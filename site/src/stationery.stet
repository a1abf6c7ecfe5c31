// The tools of scholarship, which lie about on the desk for show.

pub view Stationery() {
  <svg class="stationery" viewBox="0 0 320 140" aria-hidden={true}>
    <g transform="translate(108 72) rotate(-18)">
      for flip in [1, -1] {
        <g transform="scale(1 {flip}) rotate(13)">
          <path class="blade" d="M-34-4 8-7q50-1 84 7L-4 6-34 3z"/>
          <ellipse class="handle" cx="-55" cy="-5" rx="22" ry="13"/>
        </g>
      }
      <circle class="handle" r="1.5"/>
    </g>
    <path class="brush" d="M268 58 288 8"/>
    <rect class="pot" x="232" y="60" width="68" height="70" rx="10"/>
    <rect class="lid" x="238" y="50" width="56" height="13" rx="3"/>
    <rect class="slip" x="232" y="80" width="68" height="32"/>
    <text class="brand" x="266" y="101">"PASTE"</text>
    for i, letter in ["E", "S", "A"] key i {
      <g transform="translate({128 + i * 31} {98 + i % 2 * 9}) rotate({i * 17 - 14})">
        <rect class="slip" width="24" height="24"/>
        <text class="spare" x="12" y="18">{letter}</text>
      </g>
    }
  </svg>
}
