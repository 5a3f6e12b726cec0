.decision { --gap: 0.5rem; outline: none }
.decision h3 { margin: 0 }
.decision .again { margin-top: 0.5rem }

.given, .marked { flex: 1; min-width: 0; margin: 0; overflow-wrap: anywhere }
.given strong { display: block }
.given small { white-space: pre-wrap }

input, textarea { width: 100%; min-width: 0 }
textarea { min-height: 2.4rem }
small { display: block }
small:not(.danger) { color: var(--muted-foreground) }
