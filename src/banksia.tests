// The wording of an aged care provider's ads, which several modules' tests share.

pub const about = """
  Banksia Care is a not for profit provider that has looked after older Australians in their own homes and in our residences since 1952.
  We offer salary packaging of up to $15,900 a year, paid parental leave, an employee assistance program and ongoing training.
  Aboriginal and Torres Strait Islander people are encouraged to apply. All staff need a current police check and the right to work in Australia.
  """

pub const nurse = """
  You will lead the night shift in our forty bed dementia wing, giving medication, dressing wounds and updating care plans.
  You hold AHPRA registration and have two years behind you in residential aged care or a geriatric ward.
  The roster is four ten hour nights each week, with a handover to the clinical manager at seven.
  """

pub const theatre = """
  Scrub and scout for orthopaedic and ophthalmic lists across three day surgery theatres, Monday to Friday.
  Perioperative experience is essential, along with a sound knowledge of sterile technique and instrument counts.
  """

pub const cook = """
  Prepare breakfast and lunch for ninety residents, including texture modified meals, from a seasonal menu.
  A certificate in commercial cookery and a food safety supervisor ticket are needed.
  """

pub const driver = """
  Drive our twelve seat bus on outings and to medical appointments around the northern suburbs.
  You need a light rigid licence, a first aid certificate and plenty of patience.
  """

pub const bus_runs = """
  Drive our twelve seat bus on morning and afternoon runs, taking clients to day centres and medical appointments.
  You need a light rigid licence, a clean driving record and a current first aid certificate.
  """

pub const help = "Help residents with showering, dressing and meals."

pub const offices = """
  Cleaner
  Vacuum and dust twelve floors of offices close to Central station, from six until ten each weeknight.
  """

pub const wards = """
  Cleaner
  Disinfect wards and operating theatres at a private hospital close to Manly wharf on weekend mornings.
  """

pub const desk = """
  Answer the phone and book visits in Outlook for a team of 12.
  Handle enquiries from Medicare, families and suppliers at our front desk.
  """

pub const contact =
  "For a confidential chat, call Priya Nair in our recruitment team on 02 9555 0101."

pub const first_closing =
  "Applications close Sunday 15 November at midnight. Quote reference REQ482113."

pub const second_closing =
  "Applications close Friday 4 December at midnight. Quote reference REQ490277."

// An agency's opening paragraphs.
pub const first_pitch = """
  Our client is a much loved provider on the lower north shore, with a stable team, modern equipment and free parking for everyone who works there.
  """

pub const second_pitch = """
  Ready for a change before Christmas? This role has just come back on the market, and interviews are being held straight away, so do not wait to apply.
  """
