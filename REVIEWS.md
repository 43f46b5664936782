# Reviews

## 2027-01-07, at facf823: no bug found

### What was tried
- 4,000 random plans and 12,000 `deadline` questions, with days off, loans, closures, overnight
  hours and shared objects. Every answer and refusal matched a separate model written from the notes.
- 1,500 of those plans as text had as many warnings of each kind as their JSON called for. Without
  `days_off`, they printed just what the program did before the ticket.
- Badly written dates, hours and numbers, repeated and misspelled fields, control characters in
  names, a file cut short, doubled or reached by a link, the program's own output, and a full disk.
- The years 0 and 9999, and the largest allowance, period and rest. Nothing panicked.
- Size. The slowest was 40 s, for 20 years of 500 cases that each approve all of 5,000 objects, with
  too few to go round. The sample planned to 9999 took 13 s.

### For the owner to decide
Each of these follows README.md or NOTES.md, but could hurt. Unless it says otherwise, the gallery
is open Tuesday to Sunday, 10:00-17:00, with one 50-lux case, Prints. Its one object, Iris, has
60,000 lux-hours in 3 years, and 180 days of rest.

1. **Days that no season covers count as dark, with no warning.** Plan 2027-03-01/2027-12-31, with
   the opening hours `during` those dates, and a past display in Prints for 2026-01-01/2026-06-30.
   That's rightly refused. But add one opening session on 2025-05-15, and it's accepted, with the
   six months counted as no light. Iris stays until 2027-09-13, where the usual hours for 2026 would
   bring it down on 2027-03-15. Following the plan would give it nearly twice its allowance.
   The same goes for days after the last season: with hours that stop on 2027-12-31, an Iris with
   20,000 lux-hours "can stay up" from 2027-11-01 to 2028-06-30. Should a display on such days be
   refused or flagged?
2. **A gallery that's shut for Christmas can reopen with an empty case.** Plan
   2027-12-06/2028-01-31, closed 2027-12-01/2028-01-03. Iris goes up on 2027-12-28. With days off
   2027-12-24/2028-01-03, it goes up on 2028-01-10, and Prints is reported empty for 6 open days.
   The ticket moves work to "the nearest closed day on which it can be done", and 2027-12-23 is
   nearer, closed and staffed. Only the rule that the gallery must open within a week forbids it.
   Should that rule give way when the whole week is off?
3. **Two warnings are untrue when days off are the cause** (the open question in NOTES.md). Iris has
   18,200 lux-hours and has been up since 2027-11-01, with days off 2027-12-24/2028-01-02. It's safe
   until 2027-12-31. A plan from 2027-12-21 says that it "can't last until a closed day", though it
   reaches Monday the 27th. A plan from 2027-12-27 says that it "can't take another day", and has it
   come down on 2027-12-26. That's a listed day off, and nothing says that the crew's last chance is
   the 23rd. The text from `deadline` doesn't give the last safe day that would explain either.
4. **An unrelated loan hides the warning about past light.** Plan 2027-03-01/2027-12-31. Iris has
   10,000 lux-hours, and was in Prints for 2026-01-01/2026-06-30, which is over five times that. Add
   a loan for 2032-01-01/2032-03-01, at 50 lux for 480 minutes. "Needs attention" then names only the
   loan's excess, though the two share no rolling period. Only the table shows the past one.
5. **A past display that's listed twice counts twice, with no warning.** Plan 2027-03-01/2027-12-31,
   and list 2026-01-01/2026-02-28 in Prints twice. Iris comes down on 2027-05-17, in place of
   2027-07-19. That's safe for the object, but the case stands empty for nine more weeks. The same
   slip with a loan is refused.

## 2027-01-07, a second review, at 6e6af47: no bug found

The code is the same as above. This review looked where that one didn't.

### What was tried
- 2,000 random plans were made again from a Monday partway through, with what had happened entered
  as past and current displays. The rest of each plan stayed the same.
- The same plans didn't change when their lists were shuffled, their closures and days off were split
  or repeated, or their dates were moved by 400 years. Every figure in their tables of displays,
  objects and loans matched the JSON.
- 5,000 small contests between cases for shared objects matched a search of every way to share them.
- Fields of the wrong kind, nulls, decimals and repeats, above all in cleaning and events. A byte
  order mark, UTF-16, Latin-1, and lists nested a million deep. Each was read rightly or refused.
- The command line, names in Japanese, Arabic and emoji, and names that look like options.
- README.md's example of calling the library, and writing a description or a plan as JSON and
  reading it back.
- Long histories. 300 objects with 3,650 past displays each took 25 s, and 500 objects with 240
  loans each took 9 s. Many events were slower (12 below).

### For the owner to decide
These go on from the five above, and use the same gallery, case and Iris. The plan is
2027-03-01/2027-12-31, unless it says otherwise. None breaks a rule in README.md or NOTES.md. The
first three can harm an object.

6. **Dimming a case takes back light that its object has already had.** Iris has been up since
   2026-09-01, and must come down on 2027-03-15. Dim Prints to 25 lux on 2027-02-28, and change its
   `lux` to match. Iris now stays until 2027-10-04, with no warning, and ends 45% over its allowance.
   The right day is 2027-04-05. NOTES.md says to enter the brighter months as a past display. Doing
   so, with `since` moved to 2027-02-28, gives that day, but also says that Iris "went up 180 days
   before its rest was over". Should a case be able to give its earlier brightness?
7. **An event that's dated outside its own `during` is dropped, with no warning.** Copy last year's
   gala, 19:00-23:00 at 1,000 lux with the case lights on. Change `on` to 2027-05-15, but leave
   `during` as 2026-01-01/2026-12-31. Iris stays until 2027-09-13, in place of 2027-08-30, and ends
   180,000 lux-minutes over. Should a session that can never take place be refused?
8. **`deadline` leaves out dangers that `plan` reports.** For an Iris that has been up since
   2026-01-05, it says "must come down before the plan starts", but not that it has had twice its
   allowance. For one that's up since 2027-01-04 and lent for 2027-05-01/2027-05-30, it doesn't say
   that the rest before the loan will still be 119 days short. And as README.md warns, it ignores the
   plan. That uses up Iris by 2027-09-13, yet with `--up 2027-09-20`, Iris "can stay up until the
   plan ends".
9. **A gallery that's open every day gets all or nothing.** Open it seven days a week. A plan that
   ends on 2027-08-18 shows Iris throughout. One that ends a day later never shows it, and reports
   Prints empty for 172 open days, without saying that there's no swap day. Should it say so?
10. **A case can stand empty for ten months while a substitute goes unused.** Iris and Marsh each
    have 200,000 lux-hours, and Prints approves them in that order. A second 50-lux case, Wall,
    approves only Iris. It has shown Robe, with 20,000 lux-hours, since 2027-01-04. Wall stands empty
    from 2027-03-09, for 256 open days, and Marsh is never shown. With Marsh listed first, no case
    stands empty. README.md says that the planner doesn't look ahead, but the report gives no hint.
11. **"Comes down early" can blame the wrong borrower.** Lend Iris to Riverside for 2028-03-01 alone,
    and to Castle for 2028-09-01/2028-11-29, each at 50 lux for 480 minutes. It "comes down early, on
    2027-05-17, for its loan to Riverside", as the ticket for loans asked. But canceling Riverside
    gains no day, and canceling Castle gains 15 weeks.
12. **One old display slows a museum with many events.** Plan 20 years for 20 galleries with 1,000
    dated events each, and just the one case. That takes 6 s. Give Iris a past display in Prints in
    1975, and it takes 19 s. With 1925, `plan` and `deadline` each take about 30 s. With 2026
    mistyped as 1026, `plan` takes over three minutes, and accepts the date. With 3,650 events each
    and displays in 1900, it was stopped after 100 s. This isn't listed as a bug, since only a
    mistyped or far-fetched file took minutes.
13. **Following a plan can give a file that's refused.** Give the opening hours a `during` of
    2027-03-02/2027-12-31, and plan 2027-03-01/2027-06-28. Iris goes up on 2027-03-01. The next plan,
    with that day as its `since`, is refused as "before its timetable begins". NOTES.md has the cure.
