import ../rules/moves { Refusal }

// A button with a line of small print, which gives way to the reason when it can't be pressed.
pub view MoveButton(label: Str, hint: Str, refusal: Refusal?, children: view(), on.press) {
  <button
    class="plain move"
    aria-label={label}
    disabled={refusal is not none}
    on.click={on.press()}
  >
    children()
    <span><b>{label}</b><small>{refusal?.reason else hint}</small></span>
  </button>
}
