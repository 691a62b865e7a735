id	parent	date	pages	title
scan	reply	2024-03-02	2	Signed copy
stray	lost	2024-02-01	1	Fax cover
reply	inbox	2024-03-02T09:15:00Z	1	Re: Offer
loop	loop	2024-01-05	7	Bad export
inbox			0	Inbox
offer	inbox	2024-03-01T16:40:00+01:00	3	Offer
