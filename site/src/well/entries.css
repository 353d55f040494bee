.entries { display: grid; grid-template-columns: repeat(auto-fit, minmax(14rem, 1fr)); gap: 0.75rem }
.alert { margin: 0.5rem 0 0; overflow-wrap: anywhere }

@media print {
  .entries { display: none }
}
