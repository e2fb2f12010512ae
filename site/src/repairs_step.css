h3 { margin: 0.5rem 0 -0.5rem }
.earlier-repairs { margin: 0; border-top: 1px solid var(--border); outline: none }
