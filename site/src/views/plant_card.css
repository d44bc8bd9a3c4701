.moves { display: grid; grid-template-columns: 1fr 1fr; grid-auto-rows: minmax(3.5rem, auto); gap: 0.4rem }
