#!/usr/bin/env node
// Runs the built server for a large school, and checks that one notice to all of it is counted right,
// on its board, at its door and after one call for every child.
import assert from "node:assert/strict";
import { spawn } from "node:child_process";
import { setTimeout as sleep } from "node:timers/promises";

const childCount = 1000;
const { PROGRAM, URL: address } = process.env;
const admin = { email: "admin@example.com", password: "a-long-password" };
const env = { ...process.env, ADMIN_EMAIL: admin.email, ADMIN_PASSWORD: admin.password, SMTP: "log" };
const server = spawn(PROGRAM, { env, stdio: "ignore", timeout: 120_000 });
let cookie = "";

async function call(name, args) {
  const reply = await fetch(`${address}/_calls/${name}`, {
    method: "POST",
    headers: { "content-type": "application/json", origin: address, cookie },
    body: JSON.stringify(args),
  });
  const body = await reply.text();
  assert.ok(reply.ok, `${name} got ${reply.status}: ${body}`);
  cookie ||= reply.headers.getSetCookie().map((line) => line.split(";")[0]).join("; ");
  return body && JSON.parse(body);
}

async function waitUntilUp() {
  for (let tries = 0; tries < 300; tries++) {
    if (await fetch(`${address}/healthz`).then((reply) => reply.ok, () => false)) return;
    await sleep(100);
  }
  assert.fail("the server didn't start");
}

async function enroll(number) {
  const details = { name: `Child ${number}`, reading: "", class_name: `Class ${number % 30}`, has_left: false };
  const child_id = await call("children/add", { details });
  const newcomer = { name: `Parent ${number}`, email: `${number}@example.com`, phone: "", relation: "mother" };
  await call("guardians/invite", { child_id, newcomer });
  return child_id;
}

async function inBatches(work) {
  const results = [];
  for (let first = 0; first < childCount; first += 20) {
    results.push(...(await Promise.all(Array.from({ length: 20 }, (_, i) => work(first + i)))));
  }
  return results;
}

// A door closes at midnight in Japan, so this waits for the next day if that's near.
async function dayForDoor() {
  const inJapan = () => Date.now() + 9 * 3_600_000;
  const left = 86_400_000 - (inJapan() % 86_400_000);
  if (left < 30_000) await sleep(left + 100);
  return new Date(inJapan()).toISOString().slice(0, 10);
}

// Of every four children, two are checked out, one is absent and one has their mark undone.
async function passDoor(notice_id, child_id, number) {
  const seen = (revision) => ({ notice_id, child_id, revision });
  await call("desk/decide", { seen: seen(0), choice: 1, spoke_with: null, note: "" });
  await call("door/mark", { seen: seen(1), given: number % 4 < 2 ? { checked_out: 1 } : "absent" });
  if (number % 4 === 3) await call("door/undo", { seen: seen(2) });
}

try {
  await waitUntilUp();
  await call("account/sign_in", admin);
  const child_ids = await inBatches(enroll);

  const day = new Date(Date.now() + 3 * 86_400_000).toISOString().slice(0, 10);
  const deadline = { day, of_day: "20:00" };
  const notice = { title: "Typhoon", body: "", choices: ["Walks", "Collected"], day, deadline, child_ids };
  const id = await call("notices/send", { notice });
  const seen = { notice_id: id, child_id: child_ids[0], revision: 0 };
  await call("desk/decide", { seen, choice: 1, spoke_with: null, note: "" });

  const board = await call("desk/board", { id });
  assert.equal(board.rows.length, childCount);
  assert.deepEqual(board.tally, { agreed: 1, unsettled: 0, silent: childCount - 1, by_choice: [0, 1] });
  assert.equal(await call("notices/remind", { id }), childCount - 1);

  const today = await dayForDoor();
  const tonight = { ...notice, day: today, deadline: { day: today, of_day: "23:59:59" }, has_door: true };
  const doorId = await call("notices/send", { notice: tonight });
  await inBatches((number) => passDoor(doorId, child_ids[number], number));
  const { door, tally } = await call("desk/board", { id: doorId });
  assert.deepEqual(door, { still_here: childCount / 4, checked_out: childCount / 2, absent: childCount / 4 });
  assert.equal(tally.agreed, childCount);

  // The first parent becomes everyone's guardian, and phones about them all.
  const [{ id: person_id }] = await call("guardians/of_child", { child_id: child_ids[0] });
  await inBatches((number) => call("guardians/add", { child_id: child_ids[number], person_id, relation: "other" }));
  const siblings = child_ids.slice(1).map((child_id) => ({ child_id, revision: 0 }));
  const note = "車".repeat(500);
  await call("desk/decide", { seen: { ...seen, revision: 1 }, choice: 0, spoke_with: person_id, note, siblings });
  assert.deepEqual((await call("desk/board", { id })).tally.by_choice, [childCount, 0]);
} finally {
  server.kill();
}
