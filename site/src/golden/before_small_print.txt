Orders carried out 0 of 7 Your rank Passenger Votes turned 6
Now the law of the land Owl Questions Act Owls shall also ask what, when and why. Scarecrow Pensions Act A scarecrow may sit down at sixty. Cheese Peerage Act Any cheese over ten years old shall be a duke.
Rock 1 Hills (Direction) Bill Failed on a tie, 12–12 Half of all hills still go up. × Missed: Pass it Aye: 12 Lord Fetlock Lady Snaffle Sir Giles Harrumph Dame Prudence Stiff Admiral Puddle Captain Drydock Commodore Ditch Bosun Moat Magus Perhaps Madam Fizzle Nigel the Beige Professor Poof No: 12 Mr. Tumble Ms. Jingle Dr. Pratfall Baron Wheeze Mrs. Crumpet Earl Bloomer Viscount Bap Miss Strudel Mr. Mulch Lady Marrow Old Tom Trowel Ms. Parsnip
Rock 2 Owl Questions Bill Passed 13–11 Owls shall also ask what, when and why. × Missed: Defeat it Aye: 13 Mr. Tumble Ms. Jingle Dr. Pratfall Baron Wheeze Admiral Puddle Captain Drydock Commodore Ditch Bosun Moat Earl Bloomer Mr. Mulch Lady Marrow Old Tom Trowel Ms. Parsnip No: 11 Lord Fetlock Lady Snaffle Sir Giles Harrumph Dame Prudence Stiff Magus Perhaps Madam Fizzle Nigel the Beige Professor Poof Mrs. Crumpet Viscount Bap Miss Strudel
Rock 3 Puddle Disclosure Bill Failed on a tie, 12–12 Puddles are entered at your own risk. × Missed: Get Professor Poof to vote No Aye: 12 Lord Fetlock Lady Snaffle Sir Giles Harrumph Dame Prudence Stiff Magus Perhaps Madam Fizzle Nigel the Beige Professor Poof Mrs. Crumpet Earl Bloomer Viscount Bap Miss Strudel No: 12 Mr. Tumble Ms. Jingle Dr. Pratfall Baron Wheeze Admiral Puddle Captain Drydock Commodore Ditch Bosun Moat Mr. Mulch Lady Marrow Old Tom Trowel Ms. Parsnip
Rock 4 Scarecrow Pensions Bill Passed 16–8 A scarecrow may sit down at sixty. × Missed: Sink it with an exact tie Aye: 16 Mr. Tumble Ms. Jingle Dr. Pratfall Baron Wheeze Admiral Puddle Captain Drydock Commodore Ditch Bosun Moat Magus Perhaps Madam Fizzle Nigel the Beige Professor Poof Mr. Mulch Lady Marrow Old Tom Trowel Ms. Parsnip No: 8 Lord Fetlock Lady Snaffle Sir Giles Harrumph Dame Prudence Stiff Mrs. Crumpet Earl Bloomer Viscount Bap Miss Strudel
Rock 5 Tuesday Abolition Bill Failed 8–16 Tuesday will go ahead as planned. × Missed: Pass it Aye: 8 Admiral Puddle Captain Drydock Commodore Ditch Bosun Moat Magus Perhaps Madam Fizzle Nigel the Beige Professor Poof No: 16 Lord Fetlock Lady Snaffle Sir Giles Harrumph Dame Prudence Stiff Mr. Tumble Ms. Jingle Dr. Pratfall Baron Wheeze Mrs. Crumpet Earl Bloomer Viscount Bap Miss Strudel Mr. Mulch Lady Marrow Old Tom Trowel Ms. Parsnip
Rock 6 Cheese Peerage Bill Passed 17–7 Any cheese over ten years old shall be a duke. × Missed: Defeat it Aye: 17 Lord Fetlock Lady Snaffle Sir Giles Harrumph Dame Prudence Stiff Mr. Tumble Ms. Jingle Dr. Pratfall Baron Wheeze Admiral Puddle Captain Drydock Commodore Ditch Bosun Moat Professor Poof Mrs. Crumpet Earl Bloomer Viscount Bap Miss Strudel No: 7 Magus Perhaps Madam Fizzle Nigel the Beige Mr. Mulch Lady Marrow Old Tom Trowel Ms. Parsnip
Rock 7 Moon Licensing Bill Failed 8–16 The moon remains at large. × Missed: Pass it with 16 Ayes or more Aye: 8 Magus Perhaps Madam Fizzle Nigel the Beige Professor Poof Mr. Mulch Lady Marrow Old Tom Trowel Ms. Parsnip No: 16 Lord Fetlock Lady Snaffle Sir Giles Harrumph Dame Prudence Stiff Mr. Tumble Ms. Jingle Dr. Pratfall Baron Wheeze Admiral Puddle Captain Drydock Commodore Ditch Bosun Moat Mrs. Crumpet Earl Bloomer Viscount Bap Miss Strudel
