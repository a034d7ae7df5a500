// Starts the built server for a script, on an empty register.
import { spawn } from "node:child_process"
import { once } from "node:events"
import { mkdtempSync, rmSync } from "node:fs"
import { tmpdir } from "node:os"
import { join } from "node:path"
import { setTimeout as sleep } from "node:timers/promises"

export const head = { email: "head@example.com", password: "a-long-password" }

export async function waitFor(what, isReady) {
  for (let tries = 0; !(await isReady()); tries++) {
    if (tries === 1200) throw new Error(`${what} didn't come`)
    await sleep(50)
  }
}

// It's killed after `timeout` milliseconds, if it hasn't been stopped. Stopping it removes `folder`,
// in which the script may keep files of its own.
export function startServer(program, port, timeout) {
  const [origin, folder] = [`http://127.0.0.1:${port}`, mkdtempSync(join(tmpdir(), "register-"))]
  const env = { PORT: port, DATA: join(folder, "data"), ADMIN_EMAIL: head.email, ADMIN_PASSWORD: head.password }
  const server = spawn(program, { env, stdio: "ignore", timeout })
  const stopped = once(server, "exit")
  return {
    origin,
    folder,
    ready: () => waitFor("the server", async () => (await fetch(`${origin}/healthz`).catch(() => null))?.ok),
    async stop() {
      server.kill()
      await stopped
      rmSync(folder, { recursive: true, maxRetries: 20 })
    },
  }
}
