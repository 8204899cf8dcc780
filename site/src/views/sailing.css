.paused { justify-self: center; gap: 0.5rem }
.paused button { flex: none }

@media (width < 70rem) {
  .paused { justify-self: start; padding-right: 0 }
}
