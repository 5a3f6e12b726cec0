header { --gap: 0.25rem; margin: -0.25rem -0.5rem }
h2 { flex: 1; margin: 0; font-size: 1.2rem }

.location { margin: 0 0 0.5rem }
.location strong { display: block }

.usual-size { margin: 0; padding-block: 0.4rem; font-size: 0.85rem }
