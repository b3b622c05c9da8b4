MANAGED HOSTING AGREEMENT
Between Harbourlight Systems Ltd (the Supplier) and Marlow & Finch LLP (the Customer). Both are invented, and so are the drafting mistakes.

1. Services
1.1 Hosting. Subject to clause 3.3, the Supplier shall host the Customer’s platform and meet the Service Levels in Schedule 1.
1.2 Changes. The Supplier may change the Services, subject to the Customer’s approval under clause 8.1.

2. Service Credits
2.1 Credits. If the Supplier misses a Service Level, it shall credit the Customer with 5% of that month’s Fees.
2.2 Sole Remedy. Service credits are subject to clause 6 (other than clause 6.3), and are the only remedy for a missed Service Level.

3. Fees
3.1 Payment. The Customer shall pay each invoice within 30 days.
3.2 Disputed Sums. Notwithstanding clause 3.1, the Customer may withhold any sum that it disputes in good faith. That right is subject to clause 3.3.
3.3 Suspension. Except as provided in clause 7.2, the Supplier may suspend the Services while any invoice is overdue.

4. Data
4.1 Security. The Supplier shall protect Customer Data as required by Article 32 of the UK GDPR.
4.2 Lost Data. Notwithstanding any other provision of this Agreement, the Supplier shall compensate the Customer in full for any loss of Customer Data.

5. Intellectual Property
5.1 Indemnity. The Supplier shall indemnify the Customer against any claim that the Services infringe a third party’s rights.
5.2 Conduct of Claims. Subject to clause 5.4, the Supplier shall have sole conduct of any such claim.

6. Liability
6.1 General Cap. Each party’s total liability is limited to the Fees paid in the previous 12 months.
6.2 Higher Cap. Despite clause 6.1, the Supplier’s liability under clause 5.1 is limited to £2,000,000.
6.3 Refunds. Subject to clauses 6.1 and 6.2, the Supplier shall refund:
(a) Fees paid in advance for Services that it did not provide; and
(b) the reasonable cost of moving to another host.
6.4 Excluded Losses. Notwithstanding anything to the contrary in this Agreement, neither party is liable for loss of profit or loss of data.

7. Termination
7.1 Breach. Without prejudice to clause 2.1, either party may terminate this Agreement for a material breach that is not remedied within 30 days.
7.2 Exit Period. Subject to clause 3.2, the Supplier shall continue the Services for 90 days after termination.

8. General
8.1 Notices. Notices and approvals must be given in writing.
8.2 Survival. Clauses 4 to 6 survive termination.
8.3 Precedence. If there is a conflict, the following order of precedence applies:
(a) the clauses; and
(b) the Schedules.

Schedule 1 – Service Levels
1. Availability. Subject to paragraph 2, the platform shall be available for 99.9% of each month.
2. Maintenance. Notwithstanding clause 1.1, the Supplier may take the platform offline for four hours each month.
