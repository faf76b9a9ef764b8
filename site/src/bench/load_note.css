p { max-height: 8rem; margin-top: 0.4rem; overflow-y: auto; font-size: 0.9rem; overflow-wrap: anywhere }
.caution { color: light-dark(#8a5200, var(--seal)); font-weight: 700 }
