/* A trim can make the list of clips longer. Whatever scrolls it mustn't then go back to where it
   was before the list last shrank, or gain a scrollbar that narrows the slider. That's its pane in
   a wide window, and the page in a narrow one. */
:global(:is(html, .sequence):has(.held)) { overflow-anchor: none }
:global(.sequence) { scrollbar-gutter: stable }
@media (width < 64rem) { :global(html:has(.sequence)) { overflow-y: scroll } }
