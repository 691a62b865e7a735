id	parent	date	pages	title
terms	offer		3	Terms
lost	inbox	2024-02-01	1	Cover note
offer	inbox	2024-03-01T16:40:00+01:00	3	Offer
