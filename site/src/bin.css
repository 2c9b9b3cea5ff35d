.bin { display: grid; gap: 0.6rem; margin: 0; padding: 0; list-style: none }
.used { background: none }
.add-more { align-self: start }
