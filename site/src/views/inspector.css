header { --gap: 0.25rem; margin: -0.25rem -0.5rem }
h2 { flex: 1; margin: 0; font-size: 1.2rem }

.location { margin: 0 0 0.5rem }
.location strong { display: block }
