// direction.sh runs this, with the built server, a port and Chromium.
import { spawn } from "node:child_process"
import { once } from "node:events"
import { join } from "node:path"
import { head, startServer, waitFor } from "./server.mjs"

const endings = [
  "ספר", "كتاب ١٢", "١", "\u200f", "\u202e", "\u202b", "\u2067\u2067", "\u2069\u2069\u202e",
  "\u2029\u202e", "\n\u202e", "\x1c\u202e", "\x85\u202e", "\u2028\u202e", "\u2067\u202e".repeat(19),
]

const [program, port, chromium] = process.argv.slice(2)
const flags = ["--headless", "--no-sandbox", "--remote-debugging-pipe", "--window-size=1280,800"]
const server = startServer(program, port, 300_000)
const browser = spawn(chromium, [...flags, `--user-data-dir=${join(server.folder, "browser")}`], {
  stdio: ["ignore", "ignore", "ignore", "pipe", "pipe"],
  timeout: 300_000,
})
const browserStopped = once(browser, "exit")

// Chromium's messages are JSON, and each ends in a zero byte.
const awaited = []
let unread = "", sessionId
browser.stdio[4].setEncoding("utf8").on("data", (chunk) => {
  const messages = (unread + chunk).split("\0")
  unread = messages.pop()
  for (const message of messages.map((text) => JSON.parse(text))) awaited[message.id]?.(message.result)
})

function ask(method, params) {
  browser.stdio[3].write(JSON.stringify({ id: awaited.length, method, params, sessionId }) + "\0")
  return new Promise((resolve) => awaited.push(resolve))
}

async function inPage(code, ...inputs) {
  const expression = `(${code})(...${JSON.stringify(inputs)})`
  const reply = await ask("Runtime.evaluate", { expression, awaitPromise: true, returnByValue: true })
  if (reply?.exceptionDetails) throw new Error(reply.result.description)
  return reply?.result.value
}

async function visit(path, selector) {
  await ask("Page.navigate", { url: server.origin + path })
  const isDrawn = (path, selector) => location.pathname === path && !!document.querySelector(selector)
  await waitFor(path, () => inPage(isDrawn, path, selector))
}

const call = (name, input = {}) => inPage(async (name, input) => {
  const headers = { "content-type": "application/json" }
  const reply = await fetch(`/_calls/${name}`, { method: "POST", headers, body: JSON.stringify(input) })
  if (!reply.ok) throw new Error(`${name} got ${reply.status}: ${await reply.text()}`)
  return reply.json()
}, name, input)

// Nothing that's typed has a Latin letter, so those are the register's own. Along a line, each has
// to be to the right of all that comes before it, and to the left of all that comes after.
function misdrawnLines() {
  const [wrong, lines, range] = [new Set(), new Map(), new Range()]
  const walker = document.createTreeWalker(document.querySelector("main"), NodeFilter.SHOW_TEXT)
  for (let node; (node = walker.nextNode()); ) {
    let block = node.parentElement
    while (getComputedStyle(block).display === "inline") block = block.parentElement
    for (const { 0: character, index } of node.data.matchAll(/[\p{L}\p{N}·“”]/gu)) {
      range.setStart(node, index)
      range.setEnd(node, index + 1)
      const { x, y, width, height } = range.getBoundingClientRect()
      if (width === 0) continue
      let line = lines.get(block)
      if (!line || y + height / 2 > line.foot) lines.set(block, (line = { foot: y + height, own: 0, any: 0 }))
      const isOwn = /[a-z·“”]/i.test(character)
      if (x < (isOwn ? line.any : line.own)) wrong.add(block.textContent)
      line.any = Math.max(line.any, x)
      if (isOwn) line.own = x
    }
  }

  return [...wrong]
}

// A Hebrew or an Arabic word starts at its right, and a "!" after it is on its left.
function readsFromTheRight(word) {
  const walker = document.createTreeWalker(document.querySelector("main"), NodeFilter.SHOW_TEXT)
  const verdicts = []
  for (let node; (node = walker.nextNode()); ) {
    const [at, range] = [node.data.indexOf(word), new Range()]
    if (at < 0) continue
    const places = [...word].map((_, i) => {
      range.setStart(node, at + i)
      range.setEnd(node, at + i + 1)
      return range.getBoundingClientRect().x
    })
    verdicts.push(places.every((x, i) => i === 0 || x < places[i - 1]))
  }

  return verdicts.length > 0 && verdicts.every(Boolean)
}

async function useAPress(name, titles, note) {
  const id = await call("press_setup/add", { details: { name, capacity: 12 } })
  const look = async () => (await call("presses/one", { id })).contents
  const books = []
  for (const title of titles) {
    const details = { title, cloth: "moss", amount: 1, unit: "days" }
    books.push(await call("book_work/put_in_new", { press_id: id, details, is_wet: false }))
  }

  await call("press_work/close", { seen: await look(), note })
  await call("press_work/open", { seen: await look(), reason: "fetch", note })
  const { placement } = await call("books/one", { id: books[1] })
  await call("book_work/take_out", { seen: placement, finding: "warped", note })
  await call("notes/correct", { number: (await call("history/latest"))[0].number, note })
  return books[0]
}

try {
  await server.ready()
  const { targetId } = await ask("Target.createTarget", { url: "about:blank" })
  sessionId = (await ask("Target.attachToTarget", { targetId, flatten: true })).sessionId
  await visit("/healthz", "body")
  await call("account/sign_in", head)

  const wrong = []
  const check = async (path, selector) => {
    await visit(path, selector)
    wrong.push(...(await inPage(misdrawnLines)))
  }

  const words = ["ספר!", "كتاب!"]
  await check(`/books/${await useAPress("δ", [...words, "η"], words[0])}`, ".entry")
  for (const word of words) {
    if (!(await inPage(readsFromTheRight, word))) wrong.push(word)
  }

  for (const [n, ending] of endings.entries()) {
    const typed = (letter) => `${letter}${"αβγδεζηθικλμνξ"[n]}${ending}`
    const { id, name } = await call("account/me")
    await call("people/rename", { id, name: { was: name, now: typed("α") } })
    const book = await useAPress(typed("β"), [typed("γ"), typed("δ"), ending + "ε" + ending], typed("ζ"))
    await call("people/rename", { id, name: { was: typed("α"), now: typed("η") } })
    await check(`/books/${book}`, ".entry")
  }

  for (const path of ["/", "/history"]) await check(path, ".entry")
  for (const path of ["/books", "/warping"]) await check(path, ".book-title")
  if (wrong.length > 0) throw new Error(`${wrong.length} lines are misdrawn, such as ${JSON.stringify(wrong[0])}`)
} finally {
  browser.kill()
  await browserStopped
  await server.stop()
}
