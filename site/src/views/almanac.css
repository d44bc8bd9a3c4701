.almanac { max-width: 76rem; min-height: 34rem; margin: 0 auto; padding: 1.5rem 1rem 3rem; scroll-margin-top: var(--bar-height) }
