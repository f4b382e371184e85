.color-chip, .seam {
  display: inline-flex;
  flex: none;
  height: 0.9rem;
  border-radius: 3px;
  outline: 1px solid #0002;
  outline-offset: -1px;
  overflow: hidden;
  vertical-align: -0.12rem;
  forced-color-adjust: none;
  print-color-adjust: exact;
}

.color-chip { width: 0.9rem; transition: background-color 0.2s }
.seam span { width: 0.8rem }
