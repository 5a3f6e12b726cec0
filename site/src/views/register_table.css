small { display: block; color: var(--muted-foreground); font-size: 0.75rem }
strong { color: var(--tone) }
strong, .place, .source { white-space: nowrap }

.remarks { white-space: pre-wrap; overflow-wrap: anywhere }

@media print {
  small { font-size: 0.62rem }
}
