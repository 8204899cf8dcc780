.paused { justify-self: center; gap: 0.5rem }
.paused button { flex: none }

@variant instruments-in-bars {
  .paused { justify-self: start; padding-right: 0 }
}
