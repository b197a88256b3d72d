.site-tools { display: flex; gap: 0.3rem; align-self: center }
.site-tools :global(button) { height: 1.6rem; min-height: 0; padding-block: 0 }
