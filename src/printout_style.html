<style>
body { font: 11pt sans-serif; max-width: 60em; margin: 1em auto }
section { break-after: page; margin-bottom: 3em }
table { border-collapse: collapse; width: 100% }
th, td { border: 1px solid #888; padding: 0.35em 0.5em; text-align: left }
td:first-child { width: 1em }
.warning { border: 3px solid; padding: 0.5em; font-weight: bold }
</style>
