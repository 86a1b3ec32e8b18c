"""Stand-ins for storage that's slow, full or broken. Each is put in the page's current tab."""
import contextlib
import json

from .chromium import wait_until


@contextlib.contextmanager
def stalled(page):
    """Meanwhile, the cabinet's storage answers no tab."""
    tab = page.session
    page.evaluate("""(async () => {
      window.isStalled = true;
      for (const { name } of await indexedDB.databases()) {
        const request = indexedDB.open(name);
        await new Promise(done => request.onsuccess = done);
        const stores = [...request.result.objectStoreNames];
        const store = request.result.transaction(stores, "readwrite").objectStore(stores[0]);
        (function spin() { if (isStalled) store.count().onsuccess = spin })();
      }
    })()""")
    yield
    page.session = tab
    page.evaluate("isStalled = false")


@contextlib.contextmanager
def holding_trophy(page, cause):
    """Calls `cause`, waits until the tab begins to store a trophy, and meanwhile holds that up."""
    tab = page.session
    page.evaluate("""{
      const put = IDBObjectStore.prototype.put;
      IDBObjectStore.prototype.put = function (...details) {
        IDBObjectStore.prototype.put = put;
        const store = this;
        window.isHeld = true;
        (function spin() { if (isHeld) store.count().onsuccess = spin })();
        return put.apply(store, details);
      };
    }""")
    cause()
    wait_until("a trophy is being stored", lambda: page.evaluate("window.isHeld"))
    yield
    page.session = tab
    page.evaluate("isHeld = false")


def set_full(page, kinds):
    """From now on just these kinds of storage take nothing, out of "mound" and "cabinet"."""
    page.evaluate("""if (!window.full) {
      for (const [kind, store, write] of [["mound", Storage, "setItem"],
                                          ["cabinet", IDBObjectStore, "put"]]) {
        const real = store.prototype[write];
        store.prototype[write] = function (...details) {
          if (full.includes(kind)) throw new DOMException("", "QuotaExceededError");
          return real.apply(this, details);
        };
      }
    }""")
    page.evaluate(f"window.full = {json.dumps(kinds)}")


def refuse_writes(page):
    """From now on the cabinet's storage refuses every change, even a removal."""
    page.evaluate("""for (const write of ["put", "add", "delete"]) {
      IDBObjectStore.prototype[write] = () => { throw new DOMException("", "QuotaExceededError") };
    }""")
