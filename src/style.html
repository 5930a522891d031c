<style>
  :root { color-scheme: light dark; --ink: #1c2430; --faint: #566173; --paper: #fbfbf9;
    --line: #dcdfe4; --link: #0b57b0; --glow: #fff0a8; }
  @media (prefers-color-scheme: dark) {
    :root { --ink: #e4e8ee; --faint: #a2adbd; --paper: #161a20; --line: #363d48; --link: #8dbcff;
      --glow: #554814; }
  }
  body { max-width: 720px; margin: 0 auto; padding: 16px 20px 48px; overflow-wrap: anywhere;
    font: 17px/26px system-ui, sans-serif; color: var(--ink); background: var(--paper); }
  h1 { font-size: 26px; line-height: 34px; margin: 20px 0 12px; }
  h2 { font-size: 21px; margin: 36px 0 8px; }
  h3 { font-size: 17px; margin: 24px 0 8px; }
  a { color: var(--link); }
  code { font: 92% ui-monospace, monospace; }
  small { font-size: 15px; color: var(--faint); }
  ul { list-style: none; margin: 0; padding: 0; }
  li { padding: 6px 10px; border-radius: 6px; }
  li p { margin: 2px 0; }
  .rows > li { border-top: 1px solid var(--line); border-radius: 0; padding: 10px; }
  .names { display: flex; flex-wrap: wrap; gap: 4px 20px; font-weight: 600; }
  .tag { font-size: 13px; font-weight: 400; padding: 1px 8px; white-space: nowrap;
    border: 1px solid var(--line); border-radius: 12px; color: var(--faint); }
  :target { background: var(--glow); scroll-margin-top: 30vh; }
</style>
