#!/usr/bin/env python3
"""The page says so if the browser refuses the clipboard, which a page test's browser never does."""
import sys

sys.dont_write_bytecode = True
from browser import built_page

with built_page() as (tab, _, _):
    tab.run("navigator.clipboard.writeText = () => Promise.reject(new DOMException('refused', 'NotAllowedError'))")
    tab.click("button", "Copy as synonyms.txt")
    tab.wait_until("""document.body.innerText.includes("This browser wouldn't copy it.")""")
