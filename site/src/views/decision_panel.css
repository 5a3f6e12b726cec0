.decision { --gap: 0.5rem; outline: none }
.decision h3 { margin: 0 }

.given { flex: 1; min-width: 0; margin: 0; overflow-wrap: anywhere }
.given strong { display: block }
.given small, .refusal { color: var(--muted-foreground); white-space: pre-wrap }

input, textarea { width: 100%; min-width: 0 }
textarea { min-height: 2.4rem }
small { display: block }
