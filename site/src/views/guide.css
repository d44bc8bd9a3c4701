.guide { display: grid; grid-template-columns: repeat(auto-fit, minmax(min(26rem, 100%), 1fr)); gap: 1.5rem 2.5rem }
p, ul { margin: 0.5rem 0 0 }
.example { display: flex; flex-wrap: wrap; align-items: center; gap: 0.35rem; margin-top: 0.8rem; font-size: 0.85rem }
.keys { grid-column: 1 / -1 }
.keys :global(dl.shortcuts) { display: grid; grid-template-columns: repeat(auto-fit, minmax(14rem, 1fr)); column-gap: 2.5rem }
