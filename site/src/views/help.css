.help { width: min(580px, 100% - 24px); max-width: none }
h2:focus-visible { outline: none }
h3 { margin: 16px 0 6px; font-size: 15px }
ol, ul { display: grid; gap: 4px; margin-block: 0; padding-left: 20px }
footer { display: flex; justify-content: end }
ul { margin-bottom: 14px }
