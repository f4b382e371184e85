.key-screen {
  display: grid;
  grid-template-columns: minmax(0, 1fr);
  align-items: start;
  gap: 2rem;
  padding-top: 1rem;
}

.sheet { width: 100%; box-shadow: 0 2px 14px #3a2c1430 }
.subjects { max-height: max(24rem, 100dvh - 16rem) }

@media (min-width: 62rem) {
  .key-screen { grid-template-columns: minmax(0, 5fr) minmax(0, 7fr) }
}
