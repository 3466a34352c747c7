<style>
  @page { margin: 14mm }
  body { max-width: 190mm; margin: 2rem auto; color: #24211c; font: 10pt/1.4 sans-serif; print-color-adjust: exact; -webkit-print-color-adjust: exact }
  header { break-after: page }
  h1, q, table { font-family: "Courier Prime", "Courier New", monospace }
  h1 { font-size: 24pt }
  li { margin-bottom: 0.5em }
  .copy { margin-left: 1.5em }
  q { display: block; margin: 0.2em 0 0.2em 1.5em; quotes: none }

  table { width: 100%; margin-top: 2em; border-collapse: collapse; table-layout: fixed; font-size: 10pt; line-height: 1.25 }
  tr { break-inside: avoid }
  th, td { padding: 0.45em 0.3em; text-align: left; overflow-wrap: anywhere }
  th { border-bottom: 2px solid #24211c }
  .margin { width: 22mm }
  td.margin { font: 8pt sans-serif }
  .speech b { display: block; padding-left: 6ch }
  .action, .note { color: #5c574c }
  .unseen { background: #fbe2da }
  .unseen .margin { color: #b3261e; font-weight: bold }
  .not-shot .margin { color: #666 }
  .one-place { background: #fbf0cf }

  .ink-0 { color: #1f56c4 }
  .ink-1 { color: #8a35b8 }
  .ink-2 { color: #08758a }
  .ink-3 { color: #b82a7c }
  .ink-4 { color: #364152 }
  .ink-5 { color: #74502f }
  .lost { color: #999 }
  .lost b { text-decoration: line-through }

  .lane { position: relative; width: 13mm; padding-inline: 0; font: 8pt sans-serif; text-align: center }
  th.lane { vertical-align: bottom }
  .lane small { display: block }
  .lane i, .starts::before, .stops::after { position: absolute; inset: 0; margin-inline: auto; background: currentColor }
  .straight i { width: 3px }
  .bridge i { width: 1px }
  .wavy i {
    width: 14px;
    mask: url("data:image/svg+xml,%3Csvg xmlns='http://www.w3.org/2000/svg' viewBox='0 0 14 16' preserveAspectRatio='none'%3E%3Cpath d='M7-8q-8 4 0 8t0 8t0 8t0 8' fill='none' stroke='black' stroke-width='2'/%3E%3C/svg%3E") 0 0 / 14px 16px no-repeat round;
  }
  .starts::before, .stops::after { content: ""; width: 17px; height: 3px }
  .stops::after { top: auto }
  .spoiled { background: repeating-linear-gradient(135deg, #dd8f88 0 1.5px, #fff 1.5px 6px) center / 24px 100% no-repeat }
  .lane em { position: relative; padding: 0 2px; border: 1px solid; background: white; color: #b3261e; font-style: normal }
</style>
