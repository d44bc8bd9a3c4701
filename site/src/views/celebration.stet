// The party for an order that has just been filled.
import widgets/dialog

import ../art/people { Person }
import ../rules/customers { Customer }
import ../rules/feasts { Feast }
import ../session
import ./phrases { title_of }

table cheer_for(feast: Feast) -> Str {
  :birthday => "The best birthday I've ever had!"
  :festival => "The whole street is dancing!"
  :wedding  => "They'll talk about those chips for years!"
}

pub view Celebration(feast: Feast) {
  order = session.game.order_for(feast)
  guests = Customer.all.filter(customer => customer != order.host)

  <dialog.AlertDialog aria-label="Order filled" on.close={session.close_overlay()}>
    <div class="party">
      <Decorations/>
      for customer in guests[..3] + [order.host] + guests[3..6] {
        <span class="guest" class.honored={customer == order.host}>
          <Person customer={customer} mood={5}/>
        </span>
      }
    </div>
    <div class="thanks">
      <h2>"A feast for {title_of(order)}!"</h2>
      <p><q>{cheer_for(feast)}</q></p>
      <p class="prize">"You filled the order, and win " <b>"{feast.prize} coins"</b> "."</p>
    </div>
    <div class="dialog-buttons">
      <button class="primary" on.click={session.close_overlay()}>"Back to the garden"</button>
    </div>
  </dialog.AlertDialog>
}

view Decorations() {
  <svg
    class="decorations"
    viewBox="0 0 400 180"
    preserveAspectRatio="xMidYMin slice"
    aria-hidden="true"
  >
    <path d="M0 8 H400" stroke="#5a452e"/>
    for flag in 0..16 {
      <path d="M{flag * 25 + 2} 8 h21 l-10.5 22Z" fill="hsl({flag * 67} 75% 55%)"/>
    }
    for piece in 0..40 {
      <rect
        class="confetti"
        x={piece * 10}
        y={35 + piece * 47 % 110}
        width="5"
        height="8"
        fill="hsl({piece * 83} 85% 55%)"
      />
    }
  </svg>
}
