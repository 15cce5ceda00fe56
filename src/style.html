<style>
  body { margin: 0; font: 15px/1.5 system-ui, sans-serif; color: #1c2430; background: #fff; }
  header { padding: 0.7rem 1.5rem; background: #1c2430; }
  header a { color: #fff; font-weight: 600; text-decoration: none; }
  main { max-width: 70rem; margin: 0 auto; padding: 0 1.5rem 3rem; }
  h1 { overflow-wrap: anywhere; }
  h2 { margin-top: 2rem; }
  a { color: #1457b8; }
  table { display: block; overflow-x: auto; border-collapse: collapse; font-variant-numeric: tabular-nums; }
  th, td { padding: 0.25rem 0.7rem; border-bottom: 1px solid #dde2e8; text-align: right; }
  th:first-child, td:first-child { text-align: left; }
  thead th { vertical-align: bottom; background: #f3f5f8; }
  input, select, button { font: inherit; }
  button { padding: 0.25rem 1rem; cursor: pointer; }
  .panel { display: flex; flex-wrap: wrap; gap: 1rem; align-items: end; padding: 1rem; background: #f3f5f8; }
  .panel label { display: grid; }
  input[type=number], input[inputmode=numeric] { width: 10.5rem; }
  nav { display: flex; flex-wrap: wrap; gap: 1.2rem; align-items: baseline; margin: 1rem 0; }
  .chart { display: block; width: 100%; }
  .differs { background: #eef3fd; font-weight: 600; }
  details { margin-top: 2rem; }
  .note { color: #566173; }
  .badge { padding: 0.05rem 0.5rem; border-radius: 0.6rem; }
  .badge.green { background: #c9efd2; }
  .badge.yellow { background: #ffe89a; }
  .badge.red { background: #ffc9c4; }
  .problem { padding: 0.6rem 1rem; border-left: 4px solid #c62828; background: #fdecea; }
  .warning { padding: 0.6rem 1rem; border-left: 4px solid #b77900; background: #fff6d6; }
</style>
