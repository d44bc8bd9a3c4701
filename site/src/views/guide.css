.guide { display: grid; grid-template-columns: repeat(auto-fit, minmax(min(20rem, 100%), 1fr)); gap: 1.5rem 2.5rem }
p { margin: 0.5rem 0 0 }
.example { display: flex; flex-wrap: wrap; align-items: center; gap: 0.35rem; font-size: 0.85rem }
.keys :global(dl.shortcuts) { margin-top: 0.5rem }
