@import "stet/look";

/* The page is ink on newsprint, so that the only strong colors are those being judged. */
@palette { color: #3d3a35; gray: warm; buttons: ink }

:root {
  --background: light-dark(#f6f3ec, #171614);
  --clash: #a8231a;
  --clear: #2f6b45;
  --notice: #fbf0d9;
  --radius: 6px;
  --font-heading: "Iowan Old Style", Charter, Georgia, "Liberation Serif", serif;
  --font-sans: "Helvetica Neue", Helvetica, Arial, "Liberation Sans", sans-serif;
}

/* This keeps what has the focus from hiding under the tray. */
html { scroll-padding-top: 7.5rem }

/* A tall pile of toasts scrolls, so that it stops short of the chart editor's Done. */
.toasts { max-height: calc(100dvh - 8rem); overflow-y: auto; overflow-wrap: anywhere }

h2, h3 { font-family: var(--font-heading) }

.page { max-width: 106rem; margin: 0 auto; padding: 0 clamp(0.75rem, 2.2vw, 2rem) 3rem }

.masthead {
  display: flex;
  flex-wrap: wrap;
  align-items: center;
  justify-content: space-between;
  gap: 0.75rem 2rem;
  padding: 1.25rem 0 0.5rem;
}

.masthead h1 { margin: 0; font-size: clamp(1.7rem, 4vw, 2.3rem); line-height: 1.1 }
.masthead p { margin: 0.2rem 0 0 }
.toolbar { --gap: 0.15rem }
.toolbar > button:not(.icon) { padding-inline: clamp(0.5rem, 2vw, 0.8rem) }
.add-chart { margin-left: 0.4rem; border: 1px solid; background: white }
.screen { margin: 0; padding: 0 }
