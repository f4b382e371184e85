input { width: 7.5rem }
input[type="color"] { flex: none; width: 4.5rem }
.color-fields { display: inline-flex; gap: 0.5rem; vertical-align: middle }
