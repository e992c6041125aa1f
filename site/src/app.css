.masthead { display: flex; flex-wrap: wrap; align-items: center; gap: 0.75rem }
.masthead hgroup { flex: 1 1 14rem }
.masthead h1 { font-size: 1.75rem; line-height: 1.1 }
