# Notes

## Open questions
- **What is a "winning move"?** A bot with 25 of the 48 seeds can't be caught, and could argue that
  it had won before it exited. So the house rules end the game there, with the usual sweep.
- **Must the referee withstand a deliberate attack?** Bots run as the organizer's user, so one can
  signal the referee or edit its files. We take "misbehavior" to mean bugs and cheap tricks, and
  don't sandbox.

## Rules that must always hold
1. Sowing, captures, extra turns and the final sweep are scored by the house rules, and no seed is
   ever lost or made.
2. A legal move that my bot sends in time is played. If it wins the game I've won, whatever my bot
   does next.
3. My clock runs only while my bot is thinking, and I never forfeit for what my opponent did.
4. While my bot thinks, my opponent and all its helpers are frozen.
5. A bot that stalls, floods, plays illegally or dies loses that game and no other. The tournament
   carries on, and the replay says why.
6. I play every other bot once from each side, and the standings add up those games.
7. When the evening ends, however it ends, no bot is left running or frozen.
