.update { grid-template-columns: minmax(0, 1fr); gap: 1rem; max-width: 62rem }
.alert, .totals { margin: 0 }
.buttons { justify-content: end }
