<style>
  body { font-family: sans-serif; max-width: 48em; margin: 2em auto; }
  h1 { overflow-wrap: anywhere; }
  table { border-collapse: collapse; width: 100%; }
  th, td { border: 1px solid #999; padding: 0.4em 0.6em; text-align: right; }
  th:first-child, td:first-child { text-align: left; }
  td { white-space: nowrap; font-variant-numeric: tabular-nums; }
  tr { break-inside: avoid; }
</style>
