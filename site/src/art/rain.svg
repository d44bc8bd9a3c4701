<svg xmlns="http://www.w3.org/2000/svg" width="120" height="160">
  <path d="M22 6l-4 16M84 38l-4 16M48 84l-4 16M110 116l-4 16M14 132l-3 12" stroke="#fff" stroke-opacity=".6" stroke-width="1.5" stroke-linecap="round"/>
</svg>
