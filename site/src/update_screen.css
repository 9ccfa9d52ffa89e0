.update { grid-template-columns: minmax(0, 1fr); gap: 1rem; max-width: 62rem }
.alert, .totals { margin: 0 }
.totals { display: grid; grid-template-columns: repeat(6, minmax(0, 1fr)); gap: 1rem }
.buttons { justify-content: end }

@media (max-width: 52rem) {
  .totals { grid-template-columns: repeat(3, minmax(0, 1fr)) }
}
