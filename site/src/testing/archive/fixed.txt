1. Policy opened
Hindsight Mutual Policy schedule Policy 1001, document 1 Issued Oct 1, 2026
Ana 1 Elm Road Policy year: Oct 1, 2026 – Sep 30, 2027
Cover at the start of the year
At 1 Elm Road, Suburbs, with a deductible of $500.
Cello (Instrument), insured for $13,900 $208.50 a year
Bike (Bicycle), insured for $2,000 $120.00 a year
Policy fee $36.50 a year
The premium
Period Days Old yearly rate New yearly rate Difference
Oct 1, 2026 – Sep 30, 2027 365 $0.00 $365.00 +$365.00
Premium for the year $365.00
Billed before this $0.00
Charge $365.00

2. Name fixed: “Cello” to “Violoncello”
Hindsight Mutual Revised policy schedule Policy 1001, document 2 Issued Oct 5, 2026
Ana 1 Elm Road Policy year: Oct 1, 2026 – Sep 30, 2027
Why this supersedes document 1
Name fixed: “Cello” to “Violoncello”.
Cover at the start of the year
At 1 Elm Road, Suburbs, with a deductible of $500.
Violoncello (Instrument), insured for $13,900 $208.50 a year
Bike (Bicycle), insured for $2,000 $120.00 a year
Policy fee $36.50 a year
The premium
Period Days Old yearly rate New yearly rate Difference
Oct 1, 2026 – Sep 30, 2027 365 $365.00 $365.00 $0.00
Premium for the year $365.00
Billed before this $365.00
Nothing to pay $0.00

3. Policy renewed for Oct 1, 2027 – Sep 30, 2028
Hindsight Mutual Renewal schedule Policy 1001, document 3 Issued Feb 1, 2027
Ana 1 Elm Road Policy year: Oct 1, 2027 – Sep 30, 2028
Year 2: Oct 1, 2027 – Sep 30, 2028
Renewed (no rate differs from those the policy opened with).
Cover at the start of the year
At 1 Elm Road, Suburbs, with a deductible of $500.
Violoncello (Instrument), insured for $13,900 $208.50 a year
Bike (Bicycle), insured for $2,000 $120.00 a year
Policy fee $36.50 a year
The premium
Period Days Old yearly rate New yearly rate Difference
Oct 1, 2027 – Sep 30, 2028 366 $0.00 $365.00 +$365.00
Premium for the year $365.00
Billed before this $0.00
Difference +$365.00
In all
Year 2 +$365.00
Net charge $365.00

4. Tandom (Bicycle) added at $2,000, from Nov 1, 2027
Hindsight Mutual Revised policy schedule Policy 1001, document 4 Issued Feb 2, 2027
Ana 1 Elm Road Policy year: Oct 1, 2027 – Sep 30, 2028
Why this supersedes document 3
Entered: Tandom (Bicycle) added at $2,000, from Nov 1, 2027.
Year 2: Oct 1, 2027 – Sep 30, 2028
Renewed (no rate differs from those the policy opened with).
Cover at the start of the year
At 1 Elm Road, Suburbs, with a deductible of $500.
Violoncello (Instrument), insured for $13,900 $208.50 a year
Bike (Bicycle), insured for $2,000 $120.00 a year
Policy fee $36.50 a year
Changes to that cover
Tandom (Bicycle) added at $2,000 Nov 1, 2027
The premium
Period Days Old yearly rate New yearly rate Difference
Oct 1, 2027 – Oct 31, 2027 31 $365.00 $365.00 $0.00
Nov 1, 2027 – Sep 30, 2028 335 $365.00 $485.00 +$109.84
Premium for the year $474.84
Billed before this $365.00
Difference +$109.84
In all
Year 2 +$109.84
Net charge $109.84

5. Name fixed: “Tandom” to “Tandem”
Hindsight Mutual Revised policy schedule Policy 1001, document 5 Issued Feb 3, 2027
Ana 1 Elm Road Policy year: Oct 1, 2027 – Sep 30, 2028
Why this supersedes document 4
Name fixed: “Tandom” to “Tandem”.
Year 2: Oct 1, 2027 – Sep 30, 2028
Renewed (no rate differs from those the policy opened with).
Cover at the start of the year
At 1 Elm Road, Suburbs, with a deductible of $500.
Violoncello (Instrument), insured for $13,900 $208.50 a year
Bike (Bicycle), insured for $2,000 $120.00 a year
Policy fee $36.50 a year
Changes to that cover
Tandem (Bicycle) added at $2,000 Nov 1, 2027
The premium
Period Days Old yearly rate New yearly rate Difference
Oct 1, 2027 – Oct 31, 2027 31 $365.00 $365.00 $0.00
Nov 1, 2027 – Sep 30, 2028 335 $485.00 $485.00 $0.00
Premium for the year $474.84
Billed before this $474.84
Difference $0.00
In all
Year 2 $0.00
Nothing to pay $0.00

6. Name fixed: “Bike” to “BIKE”
Hindsight Mutual Revised policy schedule Policy 1001, document 6 Issued Feb 4, 2027
Ana 1 Elm Road Policy years: Oct 1, 2026 – Sep 30, 2028
Why this supersedes documents 2 and 5
Name fixed: “Bike” to “BIKE”.
Year 1: Oct 1, 2026 – Sep 30, 2027
Cover at the start of the year
At 1 Elm Road, Suburbs, with a deductible of $500.
Violoncello (Instrument), insured for $13,900 $208.50 a year
BIKE (Bicycle), insured for $2,000 $120.00 a year
Policy fee $36.50 a year
The premium
Period Days Old yearly rate New yearly rate Difference
Oct 1, 2026 – Sep 30, 2027 365 $365.00 $365.00 $0.00
Premium for the year $365.00
Billed before this $365.00
Difference $0.00
Year 2: Oct 1, 2027 – Sep 30, 2028
Renewed (no rate differs from those the policy opened with).
Cover at the start of the year
At 1 Elm Road, Suburbs, with a deductible of $500.
Violoncello (Instrument), insured for $13,900 $208.50 a year
BIKE (Bicycle), insured for $2,000 $120.00 a year
Policy fee $36.50 a year
Changes to that cover
Tandem (Bicycle) added at $2,000 Nov 1, 2027
The premium
Period Days Old yearly rate New yearly rate Difference
Oct 1, 2027 – Oct 31, 2027 31 $365.00 $365.00 $0.00
Nov 1, 2027 – Sep 30, 2028 335 $485.00 $485.00 $0.00
Premium for the year $474.84
Billed before this $474.84
Difference $0.00
In all
Year 1 $0.00
Year 2 $0.00
Nothing to pay $0.00
