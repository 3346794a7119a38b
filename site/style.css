@import "stet/look";

@palette { color: #a52845; gray: warm }

:root {
  --background: #fbf7ef;
  --radius: 10px;
  --font-sans: "Helvetica Neue", Arial, sans-serif;
  --font-heading: Georgia, "Liberation Serif", serif;
}

main {
  box-sizing: content-box;
  max-width: 1200px;
  margin-inline: auto;
  padding: 1rem clamp(0.6rem, 2vw, 1.5rem) 4rem;
}

h1, h2 { font-family: var(--font-heading); font-weight: 400; color: #43342a }
h1 { font-size: 2.1rem; font-style: italic }
h2 { font-size: 1.4rem }

.masthead {
  display: flex;
  flex-wrap: wrap;
  align-items: baseline;
  gap: 0.1rem 1.25rem;
  margin-bottom: 0.75rem;
}

.masthead p { color: var(--muted-foreground) }

.stage { position: relative; user-select: none }
.stage canvas { display: block; width: 100%; border-radius: 16px; box-shadow: 0 0 0 1px #43342a1f }
