id	parent	date	pages	title
reply	offer	2024-03-02T09:15:00Z	1	Re: Offer (accepted)
loop	inbox		7	Export
