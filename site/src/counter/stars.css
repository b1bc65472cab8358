.stars { color: var(--faded-ink); white-space: nowrap }
.lit { color: #b07a0c }
