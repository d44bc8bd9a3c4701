// The stall's regulars.
import ../rules/customers { Customer, Stars }

data Colors { skin: Literal, top: Literal, bottom: Literal }

table colors_of(customer: Customer) -> Colors {
  :mina   => Colors { skin: "#b97a4b", top: "#fdfbf3", bottom: "#31579b" }
  :joseph => Colors { skin: "#8d5633", top: "#b8452f", bottom: "#4b4a45" }
  :leela  => Colors { skin: "#a86a3f", top: "#1f8a83", bottom: "#f0b13a" }
  :farid  => Colors { skin: "#c98d5c", top: "#f3e4c4", bottom: "#7b5535" }
  :agnes  => Colors { skin: "#7c4a2c", top: "#8ecbee", bottom: "#5fa6d2" }
  :ravi   => Colors { skin: "#a86a3f", top: "#b79a58", bottom: "#8f7640" }
  :devi   => Colors { skin: "#b97a4b", top: "#b72d6b", bottom: "#8a1f52" }
  :tomas  => Colors { skin: "#8d5633", top: "#3f78b5", bottom: "#f1ede0" }
}

// `mood` is the stars that they gave their last bunch.
pub view Person(customer: Customer, mood: Stars) {
  colors = colors_of(customer)

  <svg viewBox="-30 -28 60 96" width="58" aria-hidden="true">
    <ellipse cy="64" rx="19" ry="3.5" fill="#0002"/>
    <path
      d="M-6 50 V62 h-3 M6 50 V62 h3 M-14 24 L-18 40 M14 24 L18 40"
      fill="none"
      stroke={colors.skin}
      stroke-width="5"
      stroke-linecap="round"
      stroke-linejoin="round"
    />
    <path d="M-12 38 H12 L14 56 H-14Z" fill={colors.bottom}/>
    <path d="M-18 28 Q-16 13 0 13 Q16 13 18 28 L12 29 V41 H-12 V29Z" fill={colors.top}/>
    <Head customer={customer} mood={mood}/>
  </svg>
}

// A head is centered on (0, 0), with a radius of 14.
pub view Head(customer: Customer, mood: Stars = 4) {
  <circle r="14" fill={colors_of(customer).skin}/>
  <g fill="none" stroke="#2a1c14" stroke-linecap="round">
    <path d="M-5 0 v1 M5 0 v1" stroke-width="2.6"/>
    <path d="M-4 8 Q0 {mood * 2 + 4} 4 8" stroke-width="1.4"/>
  </g>
  <g fill="#2a1c14"><Hair customer={customer}/></g>
}

view Hair(customer: Customer) {
  parted = "M-14.5 3 A15 16 0 1 1 14.5 3 Q10 -4 0 -9 Q-10 -4 -14.5 3Z"

  match customer {
    :mina => {
      <path d={parted}/>
      <path d="M-13 0 q-11 6 -6 20 q7 -6 6 -20 M13 0 q11 6 6 20 q-7 -6 -6 -20"/>
      <path d="M-20 1 l8 5 M20 1 l-8 5" stroke="#e2402f" stroke-width="3.5"/>
    }
    :joseph => {
      <path d="M-14 -3 A14.5 14 0 0 1 14 -3 Q0 -11 -14 -3 M0 3 Q6 1 11 8 Q4 8 0 5.5 Q-4 8 -11 8 Q-6 1 0 3"/>
    }
    :leela => {
      <circle cy="-18" r="6" fill="#b9b6b0"/>
      <path d={parted} fill="#d8d5cf"/>
    }
    :farid => {
      <path d="M-14 2 Q-13 19 0 19 Q13 19 14 2 Q9 14 0 13 Q-9 14 -14 2Z"/>
      <path
        d="M-12 -7 V-14 C-22 -22 -9 -29 -4 -23 C2 -31 22 -25 12 -14 V-7Z"
        fill="#fff"
        stroke="#d5cbb5"
      />
    }
    :agnes => {
      <path d={parted}/>
      <path d="M-10 -10 L-12 -21 H12 L10 -10Z" fill="#fff" stroke="#d5cbb5"/>
      <path d="M-11 -17 H11" stroke="#3f78b5" stroke-width="2"/>
    }
    :ravi => {
      <path d="M-14 -6 L-16 -16 Q0 -23 16 -16 L14 -6Z" fill="#8f7640"/>
      <path d="M-19 -5 Q-4 -9 14 -7" fill="none" stroke="#b8352a" stroke-width="3.5"/>
    }
    :devi => {
      <path d={parted}/>
      <path
        d="M-13 -10 Q0 -25 13 -10"
        fill="none"
        stroke="#ffb52e"
        stroke-width="4.5"
        stroke-dasharray="0.1 5"
        stroke-linecap="round"
      />
      <circle cy="-4" r="1.4" fill="#c01f2f"/>
    }
    :tomas => <path d="M-24 -4 L0 -23 L24 -4 Q0 -9 -24 -4Z" fill="#e3c070" stroke="#a98436"/>
  }
}
