# Reviews

## 2027-01-07, at facf823: no bug found

### What was tried
- 4,000 random plans and 12,000 `deadline` questions, with days off, loans, closures, overnight
  hours and shared objects. Every answer and refusal matched a separate model written from the notes.
- 1,500 of those plans as text had as many warnings of each kind as their JSON called for. Without
  `days_off`, they printed just what the program did before the ticket.
- Badly written dates, hours and numbers, repeated and misspelled fields, control characters in
  names, a file cut short, doubled or reached by a link, the program's own output, and a full disk.
- The years 0 and 9999, and the largest allowance, period and rest. Nothing panicked.
- Size. The slowest was 40 s, for 20 years of 500 cases that each approve all of 5,000 objects, with
  too few to go round. The sample planned to 9999 took 13 s.

### For the owner to decide
Each of these follows README.md or NOTES.md, but could hurt. Unless it says otherwise, the gallery
is open Tuesday to Sunday, 10:00-17:00, with one 50-lux case, Prints. Its one object, Iris, has
60,000 lux-hours in 3 years, and 180 days of rest.

1. **Days that no season covers count as dark, with no warning.** Plan 2027-03-01/2027-12-31, with
   the opening hours `during` those dates, and a past display in Prints for 2026-01-01/2026-06-30.
   That's rightly refused. But add one opening session on 2025-05-15, and it's accepted, with the
   six months counted as no light. Iris stays until 2027-09-13, where the usual hours for 2026 would
   bring it down on 2027-03-15. Following the plan would give it nearly twice its allowance.
   The same goes for days after the last season: with hours that stop on 2027-12-31, an Iris with
   20,000 lux-hours "can stay up" from 2027-11-01 to 2028-06-30. Should a display on such days be
   refused or flagged?
2. **A gallery that's shut for Christmas can reopen with an empty case.** Plan
   2027-12-06/2028-01-31, closed 2027-12-01/2028-01-03. Iris goes up on 2027-12-28. With days off
   2027-12-24/2028-01-03, it goes up on 2028-01-10, and Prints is reported empty for 6 open days.
   The ticket moves work to "the nearest closed day on which it can be done", and 2027-12-23 is
   nearer, closed and staffed. Only the rule that the gallery must open within a week forbids it.
   Should that rule give way when the whole week is off?
3. **Two warnings are untrue when days off are the cause** (the open question in NOTES.md). Iris has
   18,200 lux-hours and has been up since 2027-11-01, with days off 2027-12-24/2028-01-02. It's safe
   until 2027-12-31. A plan from 2027-12-21 says that it "can't last until a closed day", though it
   reaches Monday the 27th. A plan from 2027-12-27 says that it "can't take another day", and has it
   come down on 2027-12-26. That's a listed day off, and nothing says that the crew's last chance is
   the 23rd. The text from `deadline` doesn't give the last safe day that would explain either.
4. **An unrelated loan hides the warning about past light.** Plan 2027-03-01/2027-12-31. Iris has
   10,000 lux-hours, and was in Prints for 2026-01-01/2026-06-30, which is over five times that. Add
   a loan for 2032-01-01/2032-03-01, at 50 lux for 480 minutes. "Needs attention" then names only the
   loan's excess, though the two share no rolling period. Only the table shows the past one.
5. **A past display that's listed twice counts twice, with no warning.** Plan 2027-03-01/2027-12-31,
   and list 2026-01-01/2026-02-28 in Prints twice. Iris comes down on 2027-05-17, in place of
   2027-07-19. That's safe for the object, but the case stands empty for nine more weeks. The same
   slip with a loan is refused.
