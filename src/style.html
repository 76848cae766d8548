<style>
  :root { color-scheme: light dark; font: 16px/1.5 system-ui, sans-serif; }
  body { max-width: 60rem; margin: 3rem auto; padding: 0 1rem; }
  h1 { margin: 0; font-size: 1.5rem; }
  pre { padding: 1rem; overflow-x: auto; border-left: 4px solid #d33; background: #8882; }
  pre:empty { display: none; }
</style>
