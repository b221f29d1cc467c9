ul { outline: none }
ul:empty { display: none }
.kept { gap: 0.25rem; padding-inline: 0 }
.kept b { font-weight: 600; overflow-wrap: anywhere }
