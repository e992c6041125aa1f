.toolbar { display: flex; flex-wrap: wrap; gap: 0.25rem }
.primary { margin-left: auto }

@media (width < 44rem) {
  .toolbar { flex: 1 0 100% }
}
