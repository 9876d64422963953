# Reviews

## 2027-01-08, of fca1158

One bug, in the layout. None was found in the money, the basket or what's saved.

### Bug

**In a small window that's nearly square, the shelf's pictures shrink to specks.**

- **Input:** a first visit, in a window of 540 × 560, as on a split screen.
- **The right answer:** pictures that she can tell apart, since she chooses by picture. README.md says that her choosing screen needs only about 320 × 548, and there they're 30 pixels high.
- **What it did:** each picture is 12 pixels high, no more than the name and the price under it. They're 13 pixels at 500 × 560, 14 at 580 × 580 and 18 at 600 × 600, but 29 at 480 × 560 and 45 at 580 × 560. At 540 × 548 the page also scrolls by 17 pixels, which README.md says happens only in a smaller window. It scrolls by a few pixels at 412 × 633 too.

### For the owner to decide

Each of these was seen on the page. The first two are the questions at the top of README.md, and both depart from the ticket.

1. **She can be shown coins that the till won't accept.** The store rounds cash, she has three 25¢, two 10¢ and four 1¢, and she takes Chips ($0.99). The page says "I give $0.99" and "Just right. No change.", and the till will ask for $1.00. Nothing warns her, the cashier or a grown-up. It's the shortfall that the ticket set out to end, and it comes when she fills the bar. Should she put something back, or should the request at least say so?
2. **"Keep it" can undo what the cashier said today.** "Juice cost $1.40, not $1.25." is waiting. The cashier enters 1.60, and then corrects that to 1.25. She's paying $1.25 when a grown-up presses "Keep it", and is then shown $1.40, with no change due. The ticket says that "Keep it" never undoes what the cashier said.
3. **A store that rounds can still be asked for odd change.** With a 50p, two 20p and three 2p, and a total of £0.44, the request says "£0.45 in cash", "I am giving you £0.46." and "My change is £0.01." The 50p would have brought 5p. A total of 2¢ that's paid with a 5¢ is promised 3¢. Both follow the ticket's rules, but promise change that she may not get.
4. **Two trips' change is drawn as coins that she's unlikely to have.** With four $1 bills she buys a Ball ($1.50) twice, and each time is shown two 25¢ in change. The setup then draws one $1 bill. If a grown-up presses "Add these to her purse" without looking in it, her next payment asks for that bill. Should it draw the coins that she was shown?
5. **If she buys nothing, "today" never ends.** She wants only Ice cream, it's sold out, and she puts it back and leaves. A week later it's still crossed out, a tap adds none, and the button reads just "Set up". That's the ticket's rule, since she never reached "Empty my basket". Should the button tell a grown-up that there are changes to drop?

### What was tried

All of it was on the built page in Chromium, by touch or with a mouse.

- **The proved rules:** 379 random shelves, baskets and purses, in the three currencies, with today's prices, things sold out and rounding on or off. The bar, 341 cards and 149 payments, with their requests and the purse afterwards, agreed with a separate model.
- **Layout:** seven states of her screens at 273 window sizes, for scrolling, hidden buttons, missing cards or coins, and pictures that move. Also dark mode, and names with markup, Hebrew and emoji.
- **Doing things twice:** double taps on eight of the grown-ups' buttons, and quick runs on the shelf and on a count.
- **Typing:** 24 odd prices and seven odd counts. Prices and counts take Arabic digits, but the grown-ups' question takes only "42".
- **Saves:** killing the browser just after "I paid" and opening it with no network, a full device, a save cut short, one edited by hand, and a frozen tab while another pays. All behaved well, or as README.md says.
- **The largest input:** with 99 of every coin and note, "Go and pay" took 3.7 seconds for a basket of £3,848.

Nobody listened to the voice, and no other browser was tried.
