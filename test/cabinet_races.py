#!/usr/bin/env python3
"""Things happen while the cabinet is waiting for storage, which a page test's steps never overlap."""
import time

from chromium import HOLD_NEXT_TROPHY, button, open_match, ring, wait_until

# The page's storage answers nobody until `resume` is called.
STALL = """(async () => {
  let isStalled = true;
  window.resume = () => isStalled = false;
  for (const { name } of await indexedDB.databases()) {
    const request = indexedDB.open(name);
    await new Promise(done => request.onsuccess = done);
    const stores = [...request.result.objectStoreNames];
    const store = request.result.transaction(stores, "readwrite").objectStore(stores[0]);
    (function spin() { if (isStalled) store.count().onsuccess = spin })();
  }
})()"""

REFUSE_WRITES = """for (const write of ["put", "add", "delete"]) {
  IDBObjectStore.prototype[write] = () => { throw new DOMException("", "QuotaExceededError") };
}"""


def scores(page, selector):
    return page.evaluate(f'[...document.querySelectorAll("{selector} b")].map(b => b.textContent)')


with open_match() as page:
    first = page.session
    ring(page, 1)
    page.open_window(page.evaluate("location.href"))
    second = page.session
    wait_until("the ring reaches the second tab", lambda: scores(page, ".score") == ["1 – 1"])

    # Both tabs put in the same trophy at once, and it goes in once.
    page.evaluate(STALL)
    for page.session in [first, second]:
        page.click("Trophy shot")
        page.click("Put it in the cabinet")
    time.sleep(2)
    assert not page.says("” is ")
    page.evaluate("resume()")
    repeats = 0
    for page.session in [first, second]:
        wait_until("each has its answer", lambda: page.says("” is "))
        repeats += page.says("is already in")
        page.click("Play on")
    assert repeats == 1

    # The first tab's mound is replaced while it's being benched, and both drawings are kept.
    page.session = first
    ring(page, 2)
    page.session = second
    wait_until("the second tab has both rings", lambda: scores(page, ".score") == ["2 – 2"])
    page.session = first
    page.click("Cabinet")
    page.evaluate(HOLD_NEXT_TROPHY)
    page.click("Bring it on")
    wait_until("the mound is being benched", lambda: page.evaluate("window.isBenching"))
    page.session = second
    ring(page, 3)
    page.session = first
    wait_until("the third ring arrives", lambda: scores(page, ".score") == ["3 – 3"])
    page.evaluate("window.mayFinish = true")
    wait_until("the trophy comes on", lambda: scores(page, ".score") == ["1 – 1"])
    page.click("Cabinet")
    assert scores(page, ".plaque") == ["3 – 3", "2 – 2", "1 – 1"], scores(page, ".plaque")

    # One tab renames the trophy that the other is removing, and it stays removed.
    page.session = second
    page.click("Cabinet")
    wait_until("the second tab lists them", lambda: len(page.trophies()) == 3)
    page.click("Rename")
    page.session = first
    page.click("Remove")
    page.evaluate(STALL)
    page.click("Remove it")
    page.session = second
    page.click("Engrave")
    page.session = first
    page.evaluate("resume()")
    time.sleep(1)
    for page.session in [second, first]:
        wait_until("it has gone", lambda: scores(page, ".plaque") == ["2 – 2", "1 – 1"])

    # A page that's served over plain http has no locks.
    page.evaluate("delete Navigator.prototype.locks")
    page.click("Bring it on")
    wait_until("it comes on all the same", lambda: scores(page, ".score") == ["2 – 2"])
    page.click("Cabinet")

    # A removal that fails is reported, and so is a failure that comes after its dialog has closed.
    page.evaluate(REFUSE_WRITES)
    page.click("Remove")
    page.click("Remove it")
    wait_until("it says so", lambda: page.says("couldn't be removed"))
    assert len(page.trophies()) == 2
    page.click("Play on")
    ring(page, 3)
    page.click("Trophy shot")
    page.evaluate(f"{button('Put it in the cabinet')}.click(); {button('Play on')}.click()")
    wait_until("a toast says so", lambda: page.shows(".toast") and page.says("couldn't be put in"))
