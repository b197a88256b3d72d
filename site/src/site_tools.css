.site-tools { display: flex; align-items: center; gap: 0.3rem; align-self: center }
.site-tools :global(button) { height: 1.6rem; min-height: 0; padding-block: 0 }
label { margin: 0 0 0 0.3rem; align-items: center; gap: 0.35rem; font-size: 0.85rem; white-space: nowrap }
