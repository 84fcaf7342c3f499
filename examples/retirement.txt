# Margaret's retirement party. Each line is ANSWER: CLUE.
Margaret: Our guest of honor
Pension: The paycheck that comes without the Monday meetings
Gold watch: Traditional parting gift, just when the time stops mattering
Garden: Where the tomatoes will now get her full attention
Lisbon: First stop on the grand tour
Spreadsheet: She once made one to keep track of her other ones
Coffee: Black, no sugar, and don't speak until it's finished
Biscuit: The beagle who's about to get many more walks
Deadline: She never missed one, and never has to meet another
Hammock: Her new corner office
Accounts: The department that she ran for nineteen years
Stapler: Red desk item, labeled "NOT YOURS"
Commute: Forty minutes each way that she won't miss
Alarm: Clock feature that's being retired too
Choir: Where to find her on Thursday nights
Kayak: What she bought "just to look at"
Toledo: Home of the branch where it all began
Mentor: What she's been to half of this room
Cardigan: Her defense against the office thermostat
Lemon bars: Her famous contribution to every potluck
Thirty: Years of service, give or take
Oliver: Grandson who calls her "Boss"
Bridge: Card game at which she shows no mercy
Audit: The only thing that ever made her skip lunch
Fax: Machine that only she could fix
Quilt: Project that's been "nearly done" since 2009
Sunrise: From now on, strictly optional
Toast: Raise your glass for this
Nap: New 2 p.m. appointment
Weekend: Every day, starting tomorrow
