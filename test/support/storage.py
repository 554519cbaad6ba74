"""Makes the browser's storage slow, broken or damaged. Each script here runs in a tab."""
import json

# The page's request gets its answer only once `answer` has been called.
HOLD_UP_READS = """{
  const open = IDBFactory.prototype.open
  const released = new Promise(resolve => { window.answer = resolve })
  IDBFactory.prototype.open = function (...what) {
    const held = new EventTarget()
    released.then(({ isRefused } = {}) => {
      const pass = event => {
        held[`on${event.type}`]?.(event)
        held.dispatchEvent(new Event(event.type))
      }
      if (isRefused) {
        held.error = new DOMException("Connection lost", "UnknownError")
        return pass(new Event("error"))
      }
      const real = open.apply(this, what)
      for (const name of ["result", "error", "transaction"]) {
        Object.defineProperty(held, name, { get: () => real[name] })
      }
      real.onsuccess = real.onerror = real.onupgradeneeded = pass
    })
    return held
  }
}"""

# However slow this machine is, the page's five seconds never run out.
NEVER_GIVE_UP = """{
  const set = setTimeout
  window.setTimeout = (work, delay, ...rest) => set(work, delay > 4000 ? 1e9 : delay, ...rest)
}"""

# Every read is refused until `mendStorage` has been called.
REFUSE_STORAGE = """{
  const open = IDBFactory.prototype.open
  IDBFactory.prototype.open = () => { throw new DOMException("Connection lost", "UnknownError") }
  window.mendStorage = () => { IDBFactory.prototype.open = open }
}"""
REFUSE_FROM_NOW_ON = """IDBDatabase.prototype.transaction = () => {
  throw new DOMException("Connection lost", "UnknownError")
}"""

FORGE_SAVES = """if (window.forgery === undefined) {
  const put = IDBObjectStore.prototype.put
  IDBObjectStore.prototype.put = function (file) {
    return put.call(this, { ...file, body: window.forgery })
  }
}"""
CUT_SHORT = '{"tilts":["le'


def plant_save(tab, text):
    """Makes this text the save of the tab's parcel. All that the tab saves later is forged too."""
    tab.run(f"{FORGE_SAVES}; window.forgery = {json.dumps(text)}")
    tab.tilt("up")
