<svg xmlns="http://www.w3.org/2000/svg" viewBox="0 0 32 32">
  <path d="M2 32V15a14 14 0 0 1 28 0v17z" fill="#c22a24"/>
  <path d="M16 11h0M12 18h0M20 18h0M8 25h0M16 25h0M24 25h0" stroke="#fff4dc" stroke-width="7" stroke-linecap="round"/>
</svg>
